module harbor

go 1.23
