kind,monthly_cap
dependent_care,400.00
medical,200.00
work_expenses,0.00
