time,humidity
2025-10-01,52
2025-10-02,52
2025-10-03,51
2025-10-04,51
2025-10-05,53
2025-10-06,53
2025-10-07,55
2025-10-08,51
2025-10-09,51
2025-10-10,49
2025-10-11,47
2025-10-12,46
2025-10-13,47
2025-10-14,48
2025-10-15,48
2025-10-16,52
2025-10-17,52
2025-10-18,47
2025-10-19,47
2025-10-20,45
2025-10-21,44
2025-10-22,47
2025-10-23,45
2025-10-24,41
2025-10-25,42
2025-10-26,42
2025-10-27,39
2025-10-28,38
2025-10-29,38
2025-10-30,39
2025-10-31,38
2025-11-01,39
2025-11-02,43
2025-11-03,41
2025-11-04,39
2025-11-05,38
2025-11-06,41
2025-11-07,39
2025-11-08,42
2025-11-09,38
2025-11-10,36
2025-11-11,36
2025-11-12,35
2025-11-13,34
2025-11-14,36
2025-11-15,37
2025-11-16,37
2025-11-17,36
2025-11-18,39
2025-11-19,39
2025-11-20,37
2025-11-21,39
2025-11-22,36
2025-11-23,36
2025-11-24,37
2025-11-25,36
2025-11-26,34
2025-11-27,34
2025-11-28,33
2025-11-29,32
2025-11-30,30
2025-12-01,33
2025-12-02,31
2025-12-03,34
2025-12-04,34
2025-12-05,33
2025-12-06,33
2025-12-07,33
2025-12-08,33
2025-12-09,29
2025-12-10,30
2025-12-11,31
2025-12-12,32
2025-12-13,33
2025-12-14,35
2025-12-15,34
2025-12-16,37
2025-12-17,32
2025-12-18,30
2025-12-19,25
2025-12-20,27
2025-12-21,27
2025-12-22,31
2025-12-23,29
2025-12-24,25
2025-12-25,28
2025-12-26,25
2025-12-27,23
2025-12-28,23
2025-12-29,25
2025-12-30,25
2025-12-31,25
2026-01-01,22
2026-01-02,26
2026-01-03,26
2026-01-04,26
2026-01-05,27
2026-01-06,27
2026-01-07,27
2026-01-08,25
2026-01-09,25
2026-01-10,26
2026-01-11,28
2026-01-12,27
2026-01-13,27
2026-01-14,27
2026-01-15,28
2026-01-16,27
2026-01-17,26
2026-01-18,25
2026-01-19,27
2026-01-20,27
2026-01-21,27
2026-01-22,33
2026-01-23,33
2026-01-24,33
2026-01-25,31
2026-01-26,28
2026-01-27,29
2026-01-28,28
2026-01-29,27
2026-01-30,29
2026-01-31,30
2026-02-01,29
2026-02-02,28
2026-02-03,32
2026-02-04,31
2026-02-05,28
2026-02-06,29
2026-02-07,28
2026-02-08,28
2026-02-09,29
2026-02-10,29
2026-02-11,32
2026-02-12,31
2026-02-13,30
2026-02-14,32
2026-02-15,29
2026-02-16,31
2026-02-17,30
2026-02-18,31
2026-02-19,29
2026-02-20,29
2026-02-21,26
2026-02-22,25
2026-02-23,26
2026-02-24,28
2026-02-25,32
2026-02-26,35
2026-02-27,30
2026-02-28,29
2026-03-01,31
2026-03-02,32
2026-03-03,28
2026-03-04,30
2026-03-05,27
2026-03-06,26
2026-03-07,25
2026-03-08,26
2026-03-09,32
2026-03-10,32
2026-03-11,32
2026-03-12,37
2026-03-13,35
2026-03-14,34
2026-03-15,33
2026-03-16,34
2026-03-17,33
2026-03-18,36
2026-03-19,35
2026-03-20,36
2026-03-21,36
2026-03-22,34
2026-03-23,32
2026-03-24,32
2026-03-25,29
2026-03-26,30
2026-03-27,32
2026-03-28,33
2026-03-29,34
2026-03-30,35
2026-03-31,35
2026-04-01,37
2026-04-02,34
2026-04-03,37
2026-04-04,35
2026-04-05,37
2026-04-06,36
2026-04-07,36
2026-04-08,35
2026-04-09,39
2026-04-10,37
2026-04-11,36
2026-04-12,37
2026-04-13,39
2026-04-14,39
2026-04-15,38
2026-04-16,38
2026-04-17,41
2026-04-18,39
2026-04-19,41
2026-04-20,43
2026-04-21,44
2026-04-22,41
2026-04-23,46
2026-04-24,46
2026-04-25,46
2026-04-26,45
2026-04-27,43
2026-04-28,43
2026-04-29,44
2026-04-30,43
2026-05-01,44
2026-05-02,47
2026-05-03,48
2026-05-04,48
2026-05-05,50
2026-05-06,52
2026-05-07,53
2026-05-08,50
2026-05-09,46
2026-05-10,49
2026-05-11,49
2026-05-12,49
2026-05-13,50
2026-05-14,50
2026-05-15,49
2026-05-16,53
2026-05-17,50
2026-05-18,52
2026-05-19,54
2026-05-20,57
2026-05-21,57
2026-05-22,57
2026-05-23,54
2026-05-24,54
2026-05-25,50
2026-05-26,50
2026-05-27,51
2026-05-28,52
2026-05-29,52
2026-05-30,55
2026-05-31,52
2026-06-01,53
2026-06-02,53
2026-06-03,54
2026-06-04,55
2026-06-05,59
2026-06-06,57
2026-06-07,60
2026-06-08,62
2026-06-09,61
2026-06-10,59
2026-06-11,56
2026-06-12,55
2026-06-13,60
2026-06-14,56
2026-06-15,57
2026-06-16,56
2026-06-17,61
2026-06-18,61
2026-06-19,58
2026-06-20,58
2026-06-21,59
2026-06-22,59
2026-06-23,58
2026-06-24,58
2026-06-25,58
2026-06-26,60
2026-06-27,61
2026-06-28,61
2026-06-29,60
2026-06-30,62
2026-07-01,61
2026-07-02,59
2026-07-03,59
2026-07-04,59
2026-07-05,59
2026-07-06,56
2026-07-07,61
2026-07-08,62
2026-07-09,65
2026-07-10,64
2026-07-11,65
2026-07-12,65
2026-07-13,64
2026-07-14,67
2026-07-15,65
2026-07-16,66
2026-07-17,62
2026-07-18,63
2026-07-19,63
2026-07-20,61
2026-07-21,60
2026-07-22,57
2026-07-23,56
2026-07-24,58
2026-07-25,54
2026-07-26,59
2026-07-27,62
2026-07-28,60
2026-07-29,58
2026-07-30,57
2026-07-31,56
2026-08-01,56
2026-08-02,62
2026-08-03,60
2026-08-04,62
2026-08-05,65
2026-08-06,62
2026-08-07,62
2026-08-08,63
2026-08-09,62
2026-08-10,64
2026-08-11,68
2026-08-12,66
2026-08-13,64
2026-08-14,64
2026-08-15,64
2026-08-16,62
2026-08-17,62
2026-08-18,62
2026-08-19,62
2026-08-20,64
2026-08-21,62
2026-08-22,59
2026-08-23,56
2026-08-24,61
2026-08-25,60
2026-08-26,59
2026-08-27,64
2026-08-28,65
2026-08-29,68
2026-08-30,66
2026-08-31,62
2026-09-01,60
2026-09-02,61
2026-09-03,61
2026-09-04,61
2026-09-05,65
2026-09-06,66
2026-09-07,61
2026-09-08,61
2026-09-09,61
2026-09-10,59
2026-09-11,63
2026-09-12,63
2026-09-13,64
2026-09-14,61
2026-09-15,57
2026-09-16,58
2026-09-17,57
2026-09-18,55
2026-09-19,55
2026-09-20,55
2026-09-21,55
2026-09-22,54
2026-09-23,55
2026-09-24,60
2026-09-25,61
2026-09-26,57
2026-09-27,60
2026-09-28,57
2026-09-29,52
2026-09-30,49
