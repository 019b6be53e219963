.omissions p { margin: 0.15rem 0 0 }
.stats { margin-bottom: 1.5rem }
