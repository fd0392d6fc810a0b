
3346166569 6959 13 2 4016
