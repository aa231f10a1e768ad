robot,junction,range
R31,harbor,9000
R07,bakery,1000
R12,depot,1960
