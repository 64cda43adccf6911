module retrystorm

go 1.21
