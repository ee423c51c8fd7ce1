import ./views/document_screen { DocumentScreen }

view Page() { <DocumentScreen document={:offer}/> }
