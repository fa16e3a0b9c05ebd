.masthead { grid-area: masthead; display: flex; flex-wrap: wrap; align-items: baseline; justify-content: space-between; gap: 4px 16px }
.masthead nav { display: flex; align-items: baseline; gap: 12px; font-size: 13px; white-space: nowrap }
.masthead h1 { font-size: 28px; line-height: 1.1 }
.masthead em { color: var(--primary-text); font-weight: 400 }
.stage { grid-area: stage; display: flex; flex-direction: column; gap: 10px; min-width: 0; min-height: 0 }

@media (max-width: 759px) {
  .masthead h1 { font-size: 22px }
}
