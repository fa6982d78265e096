
50130012 4900 5 3 4597

