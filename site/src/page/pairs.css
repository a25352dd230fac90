.nil { color: #9a8a98; }
