expect is_rewritten_number(each("2100417.0", " 2.100.417,00 ", "2.10042E+13", "2e+06", "2.1E7"))
expect not is_rewritten_number(each("2100410", "210041.7", "21.004.170", "2100417.", "210041-0"))
expect not is_rewritten_number(each("12e34", "A21.00", "04.1E.00", "jo.lee+2", ""))
