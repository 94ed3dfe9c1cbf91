# You Told Mrs. Abbott

Write the advice column for a small town whose readers treat your past answers as precedents.
