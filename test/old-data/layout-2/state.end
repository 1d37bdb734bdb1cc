
290276759 7244 14 2 6082
