# files: legacy/screener.py src/old_screener.py src/table_rules.py
