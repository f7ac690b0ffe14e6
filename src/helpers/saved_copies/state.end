
3266551613 9765 14 2 5093
