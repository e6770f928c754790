Name,Interests,Free days,Budget,Longest walk
Ada Whitlock,Gardens Games,Fri,25,1000
Alan Pryce,Gardens History Theatre Food,Tue Wed Thu,60,5000
Albert Finch,Gardens History Theatre Wildlife Art,Tue Wed Thu Fri,75,5000
Amara Okafor,Gardens History Theatre Art,Tue Wed Fri,50,4000
Anita Desai,Gardens Music,Mon Tue Wed,10,3000
Arthur Bell,Gardens History Theatre,Tue Wed Thu,60,3000
Audrey Lamb,Music Food Games,Mon Tue Wed Thu Fri,20,400
Barbara Nowak,Gardens Theatre Food Boats,Mon Tue Wed,40,200
Barry Stokes,Gardens History Theatre Music Food Art Games,Tue Wed Thu,75,5000
Beryl Hume,Music Games,Wed Thu Fri,10,3000
Betty Crane,Music Games,Tue Wed Thu Fri,30,400
Bill Tranter,Boats Games,Mon Tue Thu Fri,40,3000
Brenda Sayer,Gardens History Music Food Wildlife Railways,Mon,30,1000
Brian Oakes,Gardens Theatre Food Wildlife Boats Games,Mon Fri,8,2000
Carmen Ruiz,Wildlife Railways,Tue Wed Thu Fri,30,1000
Carol Denby,Gardens History Theatre Art,Tue Wed Thu Fri,60,3000
Cecil Grant,Music Food Railways Boats,Mon Tue Wed,15,300
Christine Yeo,Gardens History Theatre Food Wildlife Art,Tue Wed Thu,60,3500
Clive Marsh,Wildlife Games,Mon Tue Wed,25,600
Colin Frost,Theatre Food Art Boats,Mon Tue Wed Fri,30,300
Cynthia Blake,Music Food,Mon Tue Wed,10,2000
Daphne Moss,Gardens History Theatre Art,Tue Wed Thu,60,4000
David Cohen,Gardens Music Games,Mon,50,1000
Dennis Platt,Railways Boats Games,Mon Thu,40,1000
Derek Hale,Gardens History Theatre Art,Tue Thu,75,5000
Diana Voss,Theatre Food Art Boats,Mon,40,1000
Doreen Pike,Gardens History Music Food,Tue Thu Fri,15,3000
Dorothy Chan,Railways Games,Mon Tue Thu,40,3000
Douglas Reid,Gardens History Theatre Art,Tue Wed Thu Fri,50,5000
Edith Lowe,Theatre Music Wildlife Boats,Mon Wed Thu,10,3000
Eileen Burke,Wildlife Railways Boats,Tue Wed Thu Fri,40,4000
Elsie Tate,Theatre Art,Tue Wed Thu,55,5000
Eric Sandhu,Gardens History Theatre Music Art,Tue Wed Thu,50,3500
Errol Baptiste,Music Games,Wed Thu Fri,20,3000
Esther Mensah,Gardens History Theatre Art,Mon Tue Wed Thu,60,3000
Farida Khan,Gardens Food,Mon Tue Wed,10,3000
Frank Doyle,Railways Games,Tue Wed Fri,25,1000
Freda Wynn,History Theatre Music Art,Mon Tue Wed Fri,30,300
Geoffrey Ash,Wildlife Railways Boats,Mon Wed Fri,25,3000
George Petrou,Gardens Food,Mon Tue Wed Thu Fri,20,2000
Gillian Rowe,Theatre Music Boats Games,Mon Tue Thu Fri,30,600
Gladys Penn,Gardens History Theatre Food Art,Tue Wed Thu,55,3000
Gloria Campbell,Gardens History Theatre Food Art,Tue Wed Thu,50,3000
Gordon Muir,Music,Mon Tue Wed Fri,25,300
Grace Adeyemi,Gardens History Theatre Art,Mon Tue Wed Thu,55,3500
Graham Tull,Gardens Theatre Food Railways Games,Mon Tue Thu Fri,12,3000
Gwen Parry,Gardens History Food Art,Mon Tue Wed Thu,55,3000
Harold Vine,History Music Food Games,Tue Wed Thu Fri,40,300
Hazel Birch,Gardens Food Railways Boats,Mon Fri,40,3000
Helen Kovacs,Gardens History Food Art Boats,Tue Wed Thu,45,3500
Howard Lin,Theatre Music Wildlife,Mon Tue Wed Fri,40,400
Ian Strachan,Gardens Food Railways,Mon Fri,30,1000
Irene Walsh,Gardens Games,Mon,30,2000
Iris Fenn,Music Wildlife Railways Boats,Mon Tue,40,2000
Ivor Bevan,Gardens Food,Tue Fri,20,2000
Janet Cole,Wildlife Railways,Mon Wed Thu Fri,25,4000
Jean Mercer,Gardens Food Railways,Mon Fri,20,500
Joan Ellery,History Art Games,Mon Tue Wed Thu Fri,20,500
John Amadi,Gardens Music Food Games,Mon,40,1000
Joyce Harker,Gardens History Theatre Art Games,Tue Wed,60,3000
June Appleby,Gardens History Theatre,Tue Wed Thu,50,3500
Kamala Rao,Gardens History Food,Mon Wed Thu Fri,40,600
Keith Noble,Gardens Theatre Boats,Mon Wed Fri,8,3000
Ken Watanabe,Gardens Theatre Music Railways,Mon Fri,8,1500
Leonard Shaw,Food Railways,Tue Wed Thu Fri,10,1500
Lilian Drew,Music Food,Mon Tue Wed Fri,12,2000
Lloyd Francis,Theatre Music,Mon Thu,50,1000
Mabel Quinn,Gardens Art,Fri,20,3000
Malcolm Orr,Wildlife Games,Mon Thu,25,2000
Margaret Holt,Boats Games,Mon Tue Wed Thu,15,150
Marjorie Dunn,Gardens Theatre Music Wildlife Railways Boats Games,Mon Tue Fri,40,600
Maureen Kelly,Gardens History Theatre Food Art,Tue Wed Thu Fri,55,4000
Mei Wong,Gardens History Theatre Food,Tue Wed Thu,60,3500
Mohan Patel,Music Games,Tue Thu Fri,12,3000
Muriel Gale,History Theatre Wildlife,Tue Wed Thu,60,3500
Nancy Rudd,Gardens Theatre Wildlife Boats,Mon Tue Fri,20,1000
Neville Hart,History Theatre Wildlife Games,Tue Wed Thu Fri,15,200
Norman Speight,Games,Mon Tue Wed Thu Fri,20,3000
Olive Garnett,Gardens Music Boats,Mon Fri,50,3000
Pamela Knox,Gardens Wildlife,Mon Tue Fri,25,300
Patrick Byrne,Railways,Mon Tue Wed Thu,12,3000
Pauline West,History Theatre Food Art,Tue Wed Thu,50,3000
Peggy Lister,Food Railways Boats Games,Mon Tue Thu Fri,30,2000
Ravi Menon,Music Games,Wed Thu Fri,8,3000
Rita Bianchi,Gardens Theatre Art,Mon Tue Wed Thu,50,3000
Ronald Cope,Gardens Theatre Food Railways,Mon Tue Wed Thu,75,3000
Rose Tembo,Gardens History Theatre Art,Tue Wed Thu,60,5000
Ruth Levy,Music Food Boats Games,Mon Tue Wed Thu Fri,10,2000
Sheila Brandt,Theatre Music Food,Mon Wed Thu Fri,12,1500
Stanley Webb,Railways Boats,Tue Thu Fri,25,4000
Sylvia Thorne,Music Railways,Wed Thu Fri,25,1000
Terence Boyd,Gardens Theatre Art,Tue Wed Thu,50,4000
Ursula Klein,Gardens History Theatre Food Art,Tue Wed Thu,50,3000
Vera Sokol,Gardens History Theatre,Tue Wed Thu Fri,60,3000
Winston Clarke,Music Food,Tue Thu Fri,20,400
Yusuf Demir,Gardens Music Wildlife Boats,Mon Wed Fri,15,300
