
1896705533 20386 35 2 6287
