.works li > div { padding: 2px 0 }
.earnings span { white-space: nowrap }
