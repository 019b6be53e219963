.not-included p { margin: 0 }
.recorded .to-finish { margin: 0.2rem 0 0 }
form.record { max-width: 26rem }
