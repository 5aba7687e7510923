# One of bench/season.py's campgrounds, which needs 4 rangers.
speed 1
trail c0, c1
trail c1, c4
trail c1, c28
trail c2, c13
trail c2, c18
trail c2, c45
trail c3, c9
trail c3, c20
trail c3, c26
trail c3, c50
trail c4, c12
trail c4, c30
trail c5, c6
trail c5, c22
trail c5, c37
trail c6, c23
trail c6, c24
trail c6, c47
trail c7, c15
trail c7, c42
trail c7, c52
trail c8, c17
trail c8, c21
trail c8, c32
trail c8, c38
trail c9, c26
trail c10, c14
trail c10, c25
trail c10, c29
trail c11, c12
trail c11, c40
trail c12, c30
trail c13, c15
trail c13, c45
trail c13, c52
trail c14, c25
trail c14, c29
trail c15, c42
trail c16, c22
trail c17, c32
trail c18, c30
trail c18, c50
trail c19, c27
trail c19, c43
trail c19, c49
trail c20, c26
trail c20, c50
trail c21, c29
trail c21, c32
trail c21, c36
trail c23, c24
trail c23, c31
trail c23, c36
trail c24, c29
trail c25, c29
trail c26, c50
trail c27, c40
trail c27, c49
trail c28, c30
trail c31, c36
trail c32, c48
trail c33, c52
trail c34, c35
trail c34, c46
trail c34, c49
trail c35, c46
trail c37, c39
trail c37, c47
trail c39, c41
trail c39, c47
trail c41, c44
trail c43, c51
trail c44, c51
trail c45, c48
trail c46, c49
lookout c5: c44, c37, c41
