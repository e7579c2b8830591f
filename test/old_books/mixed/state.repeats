¢¤-c¨Wi¥Úğs˜Wœ“+TQ4/Kg’_ed{<…¡ŠÁ