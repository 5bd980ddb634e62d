
2262830709 9606 15 2 4725
