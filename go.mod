module sortprover

go 1.23
