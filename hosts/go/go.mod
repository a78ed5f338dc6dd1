module frontier

go 1.24
