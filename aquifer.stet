// Solves a groundwater model's water levels without a matrix.
