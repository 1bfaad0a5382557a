form { max-width: none }
textarea, input { max-width: 40rem }
.signature { display: flex; flex-wrap: wrap; align-items: end; gap: 0.75rem }
.signature label { flex: 0 1 20rem }

@media print { form { display: none } }
