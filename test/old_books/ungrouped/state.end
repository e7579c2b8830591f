
3681170679 14014 22 2 5143
