
655177318 12988 20 2 5093
