header { display: flex; flex-wrap: wrap; align-items: center; justify-content: space-between; gap: 1rem }

@media print {
  .finished { display: block; padding: 0 }
}
