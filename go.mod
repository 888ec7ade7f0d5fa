module bundler

go 1.23
