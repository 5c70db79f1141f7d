# Who Used the Road Salt

An HTTP service on Postgres that reconciles loader scoops with surveys of a city's salt piles, and divides the true cost among the departments that drew from them.
