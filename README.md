# Papers Around This Paper
A full-screen terminal program that follows the citations in a lab's BibTeX file.
