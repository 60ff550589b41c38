button { min-width: 5.5rem; margin-right: 0.5rem }
line, #ring { fill: none; stroke: #ffffffb0 }
#dot { fill: #fff }
