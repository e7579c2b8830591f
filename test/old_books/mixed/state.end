
603452454 60269 28 2 5144
