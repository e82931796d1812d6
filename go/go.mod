module borders

go 1.24
