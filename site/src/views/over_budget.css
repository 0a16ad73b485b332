.excess { color: #ff8f8f }
