.dots { display: flex; flex-wrap: wrap; gap: 0.3rem }
.dots > .dot { width: 1rem; height: 1rem }
.overlap, .overlap-note, .legend { font-size: 0.875rem }
.legend > span { display: inline-flex; gap: 0.45rem; align-items: center; margin-inline-end: 0.75rem }
