.checklist { gap: .25rem 1.25rem; padding: 0; list-style: none; font-weight: 500 }
.checklist li { display: flex; align-items: center; gap: .4rem; margin: 0 }
.advice { max-width: none }
.others h2 { font-size: 1rem }
