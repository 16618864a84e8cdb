
2904012094 7772 13 2 4657
