expect verdict(1, 2) == "A hole in one!"
expect verdict(2, 4) == "In the cup in 2: an eagle!"
expect verdict(2, 3) == "In the cup in 2: a birdie!"
expect verdict(3, 3) == "In the cup in 3: par."
expect verdict(4, 3) == "In the cup in 4: a bogey."
