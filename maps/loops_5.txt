# One of bench/season.py's campgrounds, which needs 5 rangers.
speed 2
trail c0, c1
trail c0, c6
trail c0, c39
trail c1, c2
trail c1, c3
trail c1, c8
trail c1, c12
trail c1, c35
trail c2, c11
trail c2, c19
trail c2, c28
trail c3, c4
trail c3, c7
trail c3, c9
trail c3, c13
trail c3, c27
trail c3, c33
trail c4, c5
trail c4, c14
trail c4, c44
trail c4, c50
trail c5, c16
trail c5, c50
trail c5, c55
trail c6, c39
trail c6, c42
trail c7, c10
trail c7, c36
trail c7, c46
trail c8, c12
trail c8, c26
trail c8, c56
trail c10, c18
trail c10, c32
trail c10, c51
trail c12, c54
trail c13, c17
trail c13, c26
trail c13, c49
trail c14, c15
trail c14, c22
trail c14, c29
trail c15, c20
trail c15, c23
trail c16, c28
trail c16, c45
trail c16, c50
trail c17, c27
trail c17, c33
trail c17, c57
trail c18, c25
trail c18, c31
trail c18, c38
trail c19, c28
trail c20, c21
trail c20, c43
trail c21, c24
trail c22, c30
trail c22, c41
trail c22, c47
trail c23, c41
trail c23, c47
trail c24, c34
trail c25, c38
trail c26, c52
trail c27, c57
trail c29, c37
trail c29, c53
trail c30, c41
trail c30, c44
trail c30, c45
trail c31, c51
trail c32, c43
trail c33, c57
trail c35, c40
trail c36, c46
trail c37, c57
trail c41, c47
trail c43, c48
trail c49, c52
trail c50, c55
trail c54, c56
