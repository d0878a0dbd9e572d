
836625791 37957 63 2 5091
