#programs { max-height: 9rem; overflow: auto; overflow-wrap: anywhere }
#programs label { padding: 0.25rem }
