
680945413 17562 32 2 5781
