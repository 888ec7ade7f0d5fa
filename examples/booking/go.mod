module booking

go 1.23
