
2303936058 10765 24 2 5170
