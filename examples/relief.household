people ann
earnings(ann) = 15000
childcare(ann) = 3000
pension(ann) = 1999
