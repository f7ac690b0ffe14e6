.offer { gap: .25rem }
