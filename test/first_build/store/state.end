
357325986 7939 17 2 4016
