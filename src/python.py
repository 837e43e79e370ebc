"""Stet looks here for the functions of python.stet's two ports."""
from old_screener import monthly_limits, screen_all
from table_rules import first_fall, monthly_caps
