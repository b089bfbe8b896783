// Runs private offers and counteroffers between the buyers and sellers of used cars.
