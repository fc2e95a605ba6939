.next { background: light-dark(#e1ebfa, #1c2c47); color: light-dark(#28508f, #a9c5f2) }
