b { font-weight: 700 }
.name-red { color: #c0211f }
.name-blue { color: #1c5cb8 }
.name-gold { color: #8f6200 }
.name-green { color: #1d7036 }
.name-violet { color: #7b35b5 }
