
818540059 20923 38 2 4506
