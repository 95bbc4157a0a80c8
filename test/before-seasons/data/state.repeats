¨Ø©¯ò8MÙÝššGÀØÃæÖ_â=½¦€ˆÂ×‰XZa