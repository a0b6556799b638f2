
2700860638 23562 36 2 5213
