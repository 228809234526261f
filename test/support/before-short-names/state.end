
90115590 8768 6 3 8104
91
