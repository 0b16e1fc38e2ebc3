expect share_out(240, []) == []
expect share_out(240, [10, 0, 30]) == [10, 0, 30]
expect share_out(240, [200, 100, 5]) == [200, 40, 0]
expect share_out(0, [1, 2]) == [0, 0]
