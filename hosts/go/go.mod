module cardrules

go 1.24
