# One of bench/season.py's campgrounds, which needs 3 rangers.
speed 3
trail c0, c14
trail c0, c27
trail c1, c5
trail c1, c32
trail c2, c17
trail c2, c26
trail c2, c31
trail c2, c40
trail c3, c8
trail c3, c10
trail c4, c14
trail c4, c28
trail c5, c9
trail c5, c21
trail c5, c35
trail c6, c9
trail c6, c23
trail c6, c32
trail c7, c8
trail c7, c11
trail c7, c38
trail c8, c11
trail c8, c37
trail c9, c29
trail c10, c18
trail c10, c31
trail c12, c28
trail c13, c16
trail c13, c25
trail c13, c41
trail c14, c27
trail c14, c44
trail c15, c22
trail c15, c40
trail c16, c19
trail c16, c42
trail c17, c22
trail c17, c26
trail c17, c40
trail c18, c31
trail c18, c37
trail c19, c41
trail c20, c25
trail c21, c35
trail c21, c36
trail c22, c26
trail c22, c33
trail c23, c32
trail c24, c30
trail c24, c34
trail c26, c40
trail c27, c29
trail c27, c44
trail c28, c33
trail c30, c41
trail c30, c43
trail c31, c37
trail c34, c36
trail c34, c43
trail c38, c42
trail c39, c43
lookout c41: c13, c24, c34
lookout c20: c33, c28, c22
lookout c26: c15, c40, c2
