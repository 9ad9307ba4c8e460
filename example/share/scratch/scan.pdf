%PDF-1.7
