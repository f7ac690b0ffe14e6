
2831760144 20033 30 2 5258
