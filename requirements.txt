# files: legacy/screener.py
