# files: python/shorthand.py
