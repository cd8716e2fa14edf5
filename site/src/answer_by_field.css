input { width: 12rem }
