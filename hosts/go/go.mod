module carsite

go 1.24

require stet/broker v0.0.0

replace stet/broker => ../../dist/go
