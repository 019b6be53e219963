.account { margin-inline-start: auto }
.house-name { max-width: min(16rem, 55vw); overflow: hidden; text-overflow: ellipsis; white-space: nowrap }

@media print {
  .shell > header { display: none }
}
