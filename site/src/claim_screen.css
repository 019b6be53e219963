.not-included p, .reminder { margin: 0 }
.recorded .to-finish { margin: 0.2rem 0 0 }
form.record { max-width: 26rem }

/* An instalment's buttons line up beside its amount, or go below it on a phone. */
.recorded > li { align-items: baseline }
.recorded .actions { flex: none }
.recorded .amount { min-width: 7rem; text-align: end }
@media screen and (max-width: 48rem) {
  .recorded > li { flex-wrap: wrap }
  .recorded .actions { order: 1; width: 100%; justify-content: end }
}
